test fits_other_mains {
  [none, none], :sixty_hertz             => false
  [0.92, none], :sixty_hertz             => false
  [0.90, none], :sixty_hertz             => true
  [0.86, 0.94, none, 0.90], :sixty_hertz => true
  [0.88, 0.96, none, 0.92], :sixty_hertz => false
  [1.10], :sixty_hertz                   => false
  [1.08], :fifty_hertz                   => false
  [1.10], :fifty_hertz                   => true
  [0.90], :fifty_hertz                   => false
}
