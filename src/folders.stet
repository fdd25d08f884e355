// The claims about files name their paths by this, since a claim can't write one out.
pub fn path_in(folder: Path, name: Str) -> Path { "{folder}/{name}" }
