// The names of things. Each kind of id counts from 1, and is never used twice.

pub type MessageId = distinct Int
