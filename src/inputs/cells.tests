test may_have_thousands_point {
  "1.000"    => true
  "+999.990" => true
  "1000.000" => false
  "-0.500"   => false
  "15.00"    => false
  "15.0000"  => false
}

test read_formula {
  "3.25%"         => :fixed(3.25)
  "-0.5%"         => :fixed(-0.5)
  "pool"          => :pool_plus(0)
  "POOL+0.0001%"  => :pool_plus(0.0001)
  "Pool-1.8%"     => :pool_plus(-1.8)
  ""              => none
  "3.25"          => none
  "pool%"         => none
  "pool1%"        => none
  "pool+"         => none
  "pool+1"        => none
  "pool+-1%"      => none
  "pool--1%"      => none
  "pool++1%"      => none
  "pool +1%"      => none
  "pool+ 1%"      => none
  "pool+0.00001%" => none
  "pool+pool"     => none
  "1%+pool"       => none
  "pooł"          => none
}
