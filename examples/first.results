mixer: positive
wrapper: negative
