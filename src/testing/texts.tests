// The texts that the tests read, and the sentences that several of them look for.

// Its first page has seven words, and its second has one.
pub const eight = "a\n\n".repeat(8)

const essay_file: [u8] = embed "../sample.txt"
pub const essay = essay_file.utf8_lossy()

// This is two stanzas of four lines.
pub const tyger: List<Text> = [
  "Tyger Tyger, burning bright,",
  "In the forests of the night;",
  "What immortal hand or eye,",
  "Could frame thy fearful symmetry?",
  "In what distant deeps or skies,",
  "Burnt the fire of thine eyes?",
  "On what wings dare he aspire?",
  "What the hand, dare seize the fire?",
]

pub const damage_warning = "The record was damaged, so this text starts afresh."
pub const unreadable_warning = "The record can't be read, so bests may be missing."
