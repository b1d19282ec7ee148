import random
import ./comparison { compare }
import ./compiler { compile, compile_into }
import ./archive
import ./encoder { encode }
import ./generator
import ./recompiler { recompile }
import ./routine { verify }
import ./samples { assembled, generated, pseudocode_of }

test "pairs come in any order, and a name may look like something else" {
  expect parse("v255=held_2,v0=v,v30=t1x,v3=at_10,v8=tempos").names
    == Map.of_pairs([(0, "v"), (3, "at_10"), (8, "tempos"), (30, "t1x"), (255, "held_2")])
}

// Tries the pair after a good one, both last and before another that's bad.
fn expect_refused(pair: Str, fault: Fault) {
  list = "v0=depth,{pair}{each("", ",v9=Later")}"
  expect parse(list) fails BadPair { pair, fault }
}

test "a pair has an =" { expect_refused(each("", "v3", "level"), :not_a_pair) }

test "a variable is spelled as decompile prints it" {
  spelled = each("", "v", "v256", "v03", "v-1", "v+3", "V3", "s0", "t1", " v3", "v3 ")
  expect_refused("{spelled}=x", :not_a_variable)
}

test "a name is one that pseudocode allows" {
  name = each("", "Level", "leVel", "2x", "_x", "a b", "x ", "x=y", "x#", "a-b", "lé")
  expect_refused("v3={name}", :not_a_name)
}

test "a name isn't a word of the pseudocode" {
  word = each("routine", "if", "goto", "or", "tempo", "lever", "min", "is_zero")
  expect_refused("v3={word}", :not_a_name)
}

test "a name isn't v, s or t and then digits" {
  expect_refused("v3={each("v3", "v4", "v256", "v01", "s0", "t1")}", :numbered_name)
}

test "a variable isn't listed twice, even with the same name" {
  expect_refused(each("v0=held", "v0=depth"), :repeated_variable)
}

test "a name isn't listed twice" { expect_refused("v127=depth", :repeated_name) }

test "a list has at least one pair" {
  expect parse("") fails BadPair { pair: "", fault: :not_a_pair }
}

test "only the listed variables are renamed, wherever they are" {
  plain = "routine 3 \{\n  v3 = -v3\nat_3:\n  v30 = min(v3, s3 + t3)\n  goto at_3\n}"
  expect parse("v3=at_3,v33=spare").apply(plain)
    == "routine 3 \{\n  at_3 = -at_3\nat_3:\n  v30 = min(at_3, s3 + t3)\n  goto at_3\n}"
}

test "a named variable that's never set starts at 0, in so many words" {
  // The store to v8 can't be reached, v5 is dropped, v4 isn't named, and v2 is set after it's read.
  source = "a: load v8 load v3 eq jump_if_zero z load v4 load v2 add store v2 load v5 drop jump a "
    + "z: load v8 soft end push 1 store v8 end"
  plain = pseudocode_of(assembled(source))
  expect parse("v8=bar,v5=spare,v3=level,v2=total").apply(plain) == """
    routine 1 \{
      level = 0
      bar = 0
      while bar == level \{
        total = v4 + total
      }
      soft(bar)
    }
    """
}

// Gives awkward names to a random choice of the variables that the generator uses.
fn random_list(seed: u32) -> Text {
  var rng = random.new(seed)
  var words = ["v", "s", "t", "at_0", "at_", "v1x", "v1_0", "or_", "else2", "waits", "e", "not"]
  var variables = List.filled_by(words.size, i => i)
  rng.shuffle(edit words)
  rng.shuffle(edit variables)
  List.filled_by(rng.between(1, words.size), i => "v{variables[i]}={words[i]}").join(",")
}

test "with her names, a routine plays and compiles as the roll does" (seed: u32, size: u8) {
  set_time_limit(120s)
  original = generator.routine(seed, 1, size, true)
  text = parse(random_list(seed)).apply(pseudocode_of(encode(original)))
  expect compare(original, recompile(text)[0].instructions, seed, 1_000_000) == :same
  compiled = verify(archive.unpack(compile(text))[0])
  expect compare(original, compiled.instructions, seed, 1_000_000) == :same
}

test "with her names, a routine keeps its bytes until it's edited" (seed: u32, size: u8) {
  set_time_limit(120s)
  code = generated(seed, size, true)
  crate = archive.pack([code])
  text = parse(random_list(seed)).apply(pseudocode_of(code))
  expect compile_into(text, crate) == crate
  edited = text.replace("routine 1 \{", "routine 1 \{ soft(1)")
  expect compile_into(edited, crate) == compile(edited)
}
