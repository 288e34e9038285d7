test grown {
  64, 64        => 64
  64, 65        => 128
  128, 5000     => 8192
  64, max_words => max_words
}

test shrunk {
  1024, 256, false    => 1024
  1024, 255, false    => 512
  1024, 127, false    => 256
  1024, 3, false      => 64
  1024, 3, true       => 1024
  64, 0, false        => 64
  max_words, 0, false => 64
}

test resting_block_words {
  1024, 8192, 12, true  => 12
  1024, 8192, 17, true  => 20
  1024, 8192, 12, false => 1024
  1024, 8192, 256, true => 256
  1024, 8192, 257, true => 1024
  1024, 1024, 256, true => 1024
  64, 12, 12, false     => 12
  64, 64, 0, true       => 0
}
