// Shared by the scripts here and by the tests. A script can't import tests/helpers.tests.

// "k t sh" is the list of those three texts.
pub fn list(items: Str) -> List<Text> { items.words().map(item => copy item) }
