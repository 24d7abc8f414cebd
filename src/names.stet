// The names of jobs and areas. They have one spelling each, so "Press" can't become a second area.
const max_name_size = 32
const name_letters = ascii_set("abcdefghijklmnopqrstuvwxyz0123456789-_")

pub type Name = Text where 1 <= it.size <= max_name_size and it.skip(0, name_letters) == it.size

expect Name.of("press_2-b") is not none
expect Name.of(each("", "Press", "a b", "é", "a".repeat(33))) is none
