// Shares the comparison of every item with every other among workers, so that each worker needs
// only a fraction of the data.

pub module
