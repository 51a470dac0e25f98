// Callers copy README.md's examples, so each is kept in a file here too, where it can be tested.

const text: Str = embed "../README.md"

// Whether README.md shows this program, as a caller would import the package, and then its output.
pub fn shows(source: Str, output: Str) -> Bool {
  as_added = source.replace("import verdict", "import local/verdict")
  text.contains("```stet\n{as_added}```\nThat prints:\n```\n{output}```")
}
