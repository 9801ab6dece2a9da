// Every block with an entry is listed, and a walk starts at the first of them.
pub fn audit_index(index: BlockIndex, tags: [u8]) {
  slots = List.filled_by(tags.size, slot => slot).filter(slot => tags[slot] != free_tag)
  expect slots.all(slot => index.lists(slot))
  expect index.first_from(0) == slots.first().map(slot => slot - slot % block_size)
}
