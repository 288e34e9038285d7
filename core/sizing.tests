test grown {
  64, 64        => 64
  64, 65        => 128
  128, 5000     => 8192
  64, max_words => max_words
}

test shrunk {
  1024, 256, false    => 1024
  1024, 255, false    => 512
  1024, 127, false    => 256
  1024, 3, false      => 64
  1024, 3, true       => 1024
  64, 0, false        => 64
  max_words, 0, false => 64
}
