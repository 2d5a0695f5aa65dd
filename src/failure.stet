// Why the program ends with exit code 1, in the words that it prints.
pub data Failure { message: LogLine }
