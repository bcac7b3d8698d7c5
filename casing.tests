import ./alphabet { alphabet_of }

fn respelled(spellings: Str, typed: Str) -> Text { respell(alphabet_of(spellings), typed) }

test respelled {
  "s h sh a", "S'HA" => "s'ha"
  "SH A", "sHa"      => "SHA"
  "Th a", "tHA"      => "Tha"
  "k a", "KaXa"      => "kaXa"
  "ä a", "ÄÁA"       => "äÁa"
  "ß a", "ẞSSA"      => "ßSSa"
  "ς ο д", "ΣσΟД"    => "ςςοд"
  "k", "\u{212a}"    => "k"
  "𐐨", "𐐀"           => "𐐨"
  "i", "Iıİ"         => "iıİ"
  "ı İ", "Ii"        => "Ii"
  "k a", ""          => ""
}

test typed_offset {
  "ⱢAT", "ɫat", 0 => 0
  "ⱢAT", "ɫat", 3 => 4
  "ɫat", "ⱢAT", 4 => 3
  "ⱢⱢ", "ɫɫ", 4   => 6
}
