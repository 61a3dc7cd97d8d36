test changes_meaning {
  "10<sup>6"                                     => true
  "4<sup>th</sup> and 1<sup>st"                  => false
  "4<sup>th<b>e</b></sup>"                       => true
  "<p>4<sup>th</p> May"                          => false
  "</s></>Yes"                                   => false
  "<s><title>Re</title><style>p \{}</style></s>" => false
  `<s><span style="text-decoration: none">not</span>` => true
}

test "any HTML can be searched" (before: Text) { _ = changes_meaning("<sup>{before}</sup></p>") }
