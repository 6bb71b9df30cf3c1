// Cuts one nested record into linked pieces under a size limit.

pub module
