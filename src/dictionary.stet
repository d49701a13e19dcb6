// The teacher's tables, once they've been read and checked. Nothing changes them after that.

pub type RootId = index of Dictionary.roots

// A radical is one of a root's consonants. It may be written with several letters, as "sh" is.
pub data Root { radicals: List<Text>, meaning: Text }

pub data Dictionary { roots: List<Root> = [], root_ids: Map<List<Text>, RootId> = Map() }

pub fn Root.name(self) -> Text { @radicals.join("-") }
