test has_readout {
  :chance, Petal { hours: 1 } => true
  :chance, Petal {}           => false
  :rainfall, Petal {}         => true
  :wind, Petal {}             => false
  :shelter, Petal {}          => false
  :heat, Petal {}             => false
}
