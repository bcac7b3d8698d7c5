// Numbers the legal words of an invented language.

pub module
