// Why the tables or a list can't be loaded, in words for the user.
pub data Problem { message: Text }
