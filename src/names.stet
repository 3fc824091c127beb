// What a partner or a batch is called.
pub type Name = Text where 1 <= it.char_count() <= 100
