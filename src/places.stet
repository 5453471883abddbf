// Ties a value or a mistake to where it was written. Here and all through the program, `at` is a
// byte offset in the tariff, and never a position in a list.

pub data Placed<T> { at: Size, value: T }

// Something wrong in a tariff.
pub data Mistake { at: Size, message: Text }
