// What's wrong with one line of the input.
pub data Mistake { message: Text }
