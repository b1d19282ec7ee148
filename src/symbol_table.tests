test "v0 to v255 are the roll's variables, and other names are apart from them" {
  her_names = Glossary()
  var symbols = SymbolTable(her_names)
  for variable in reverse 0..256 { expect symbols.set("v{variable}") == variable }
  others = [
    "v256", "v01", "v00", "v", "v1x", "v1_0", "s1", "t1", "level", "v99999999999999999999999",
  ]
  for index, name in others { expect symbols.set(name) == 256 + index }
  for index, name in others { expect symbols.read(name, 0) == 256 + index }
}
