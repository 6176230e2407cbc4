fn list_words(text: Str) -> Text {
  var words = Words(text), found = List<Text>()
  while words.next() is some(word) { found.push("{word.text.utf8_lossy()}={word.at}") }

  found.join(" ")
}

test list_words {
  ""              => ""
  " \t\r\n"       => ""
  "bob@1"         => "bob@1=0"
  " A\tB\r\n CD " => "A=1 B=3 CD=7"
  "A\u{c}B C"     => "A\u{c}B=0 C=4"
}
