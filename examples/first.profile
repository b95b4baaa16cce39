buttons a l

layer base
  a = space
  l = tap tab hold layer items

layer items
  a = 1
