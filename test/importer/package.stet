stet 55

// This file makes the folder a project of its own, which the package's checks skip. Its sources only
// compile in the program that test/importers.sh creates, and adds the package to.
