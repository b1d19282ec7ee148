test "pairs come in any order, and a name may look like something else" {
  expect parse("v255=held_2,v0=v,v30=t1x,v3=at_10,v8=tempos").names
    == Map.of_pairs([(0, "v"), (3, "at_10"), (8, "tempos"), (30, "t1x"), (255, "held_2")])
}

// Tries the pair after a good one, both last and before another that's bad.
fn expect_refused(pair: Str, fault: Fault) {
  list = "v0=depth,{pair}{each("", ",v9=Later")}"
  expect parse(list) fails BadPair { pair, fault }
}

test "a pair has an =" { expect_refused(each("", "v3", "level"), :not_a_pair) }

test "a variable is spelled as decompile prints it" {
  spelled = each("", "v", "v256", "v03", "v-1", "v+3", "V3", "s0", "t1", " v3", "v3 ")
  expect_refused("{spelled}=x", :not_a_variable)
}

test "a name is one that pseudocode allows" {
  name = each("", "Level", "leVel", "2x", "_x", "a b", "x ", "x=y", "x#", "a-b", "lé")
  expect_refused("v3={name}", :not_a_name)
}

test "a name isn't a word of the pseudocode" {
  word = each("routine", "if", "goto", "or", "tempo", "lever", "min", "is_zero")
  expect_refused("v3={word}", :not_a_name)
}

test "a name isn't v, s or t and then digits" {
  expect_refused("v3={each("v3", "v4", "v256", "v01", "s0", "t1")}", :numbered_name)
}

test "a variable isn't listed twice, even with the same name" {
  expect_refused(each("v0=held", "v0=depth"), :repeated_variable)
}

test "a name isn't listed twice" { expect_refused("v127=depth", :repeated_name) }

test "a list has at least one pair" {
  expect parse("") fails BadPair { pair: "", fault: :not_a_pair }
}

test "only the listed variables are renamed, wherever they are" {
  plain = `routine 3 { v3 = -v3 at_3: v30 = min(v3, v30 + s3) if t3 < v3 { goto at_3 } }`
  expect parse("v3=at_3,v33=spare").apply(plain)
    == `routine 3 { at_3 = -at_3 at_3: v30 = min(at_3, v30 + s3) if t3 < at_3 { goto at_3 } }`
}
