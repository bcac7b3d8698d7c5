import ./alphabet { alphabet_of }

fn respelled(spellings: Str, typed: Str) -> Text { in_own_case(alphabet_of(spellings), typed) }

test respelled {
  "s h sh a", "S'HA" => "s'ha"
  "SH A", "sHa"      => "SHA"
  "Th a", "tHA"      => "Tha"
  "k a", "KaXa"      => "kaXa"
  "ä a", "ÄÁA"       => "äÁa"
  "ß a", "ẞSSA"      => "ßSSa"
  "ς ο д", "ΣσΟД"    => "ςςοд"
  "k", "\u{212a}"    => "k"
  "𐐨", "𐐀"           => "𐐨"
  "i", "Iıİ"         => "iıİ"
  "ı İ", "Ii"        => "Ii"
  "k a", ""          => ""
}

fn is_mixed_in(spellings: Str) -> Bool { is_mixed(alphabet_of(spellings)) }

test is_mixed_in {
  "Th t a" => true
  "σ ο ς"  => true
  "qQ"     => true
  "Th T a" => false
  "i ı İ"  => false
  ""       => false
}

test typed_offset {
  "ⱢAT", "ɫat", 0 => 0
  "ⱢAT", "ɫat", 3 => 4
  "ɫat", "ⱢAT", 4 => 3
  "ⱢⱢ", "ɫɫ", 4   => 6
}
