// A text of n words has 2n + 1 *slots*. The odd ones are its words, and the even ones are the
// spaces around them, where a copy may have words that the text lacks.
//
//     slot   0    1    2    3    4
//     text        we        go

pub fn count(word_count: Size) -> Size { 2 * word_count + 1 }

pub fn is_space(slot: Size) -> Bool { slot % 2 == 0 }

pub fn of_word(at: Size) -> Size { 2 * at + 1 }

// Given the number of words, this is the space after the last.
pub fn space_before(at: Size) -> Size { 2 * at }

// The position of the word in this slot, or of the word after it if it's a space.
pub fn word_at(slot: Size) -> Size { slot / 2 }

pub fn space_at_or_before(slot: Size) -> Size { slot - slot % 2 }
pub fn space_at_or_after(slot: Size) -> Size { slot + slot % 2 }

// The text's words in the slots from `start` up to `end`.
pub fn text_in<T>(text: [T], start: Size, end: Size) -> [T] { text[word_at(start)..word_at(end)] }

// The text's word in this slot, or nothing if it's a space.
pub fn text_at<T>(text: [T], slot: Size) -> [T] { text_in(text, slot, slot + 1) }
