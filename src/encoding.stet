// A file in either format is UTF-8, and may begin with this mark.
pub const byte_order_mark = "\u{feff}"
