// Keeps each set's list of the accounts that could see its key.
