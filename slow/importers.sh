#!/bin/sh
# Releases importers with every call, and at more buffer sizes. Run it from the project's top.
exec test/importers.sh --all
