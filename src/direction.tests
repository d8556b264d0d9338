// The scripts that Unicode 17 writes from right to left.
const right_to_left_scripts = """
  Adlm Arab Armi Avst Chrs Cprt Elym Gara Hatr Hebr Hung Khar Lydi Mand Mani Mend Merc Mero Narb
  Nbat Nkoo Orkh Ougr Palm Phli Phlp Phnx Prti Rohg Samr Sarb Sidt Sogd Sogo Syrc Thaa Yezi
  """

test "a letter is isolated exactly if its script is written from right to left" {
  for code in 0..=0x10ffff {
    char = Char.of(u32(code)) else continue
    script = unicode.script(char)
    if unicode.is_letter(char) and script is not :common {
      expect (isolate("{char}") != "{char}") == right_to_left_scripts.contains(script.label)
    }
  }
}
