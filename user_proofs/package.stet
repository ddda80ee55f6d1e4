stet 55

// This file makes stet skip the folder. Its programs import the package by a user's name for it, so
// they only compile in the project that test/importer.sh copies them to.
