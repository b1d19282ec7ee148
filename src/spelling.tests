test "texts read alike if they differ only in comments, spaces and line breaks" {
  text = "if v0 <= -1 \{\n  return\n}\nv1 = 2"
  expect reads_alike(text, "# é }\r\nif\tv0<=- 1\{return# no\n}v1=2 # end")
  replacement = each("", "9", "+")
  for index in 0..text.size {
    if text[index].is_space() { continue }
    changed = "{text[..index]}{replacement}{text[index + 1..]}"
    expect not reads_alike(text, changed) and not reads_alike(changed, text)
  }

  expect not reads_alike("return v0 = 1", "returnv0 = 1")
}
