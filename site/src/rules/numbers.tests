test read_can_weight {
  "15.34417345"                     => 15.344173
  "15.3441735"                      => 15.344174
  "15.34417349999999999999999"      => 15.344173
  "15.9999995"                      => 16.0
  "1534417350E-08"                  => 15.344174
  "0.0000004"                       => none
  "-15.34417345"                    => none
  "15.34417345x"                    => none
  "15.3441734.5"                    => none
  "15.34417345e1"                   => none
  "1.0000001e-99999999999999999999" => none
}
