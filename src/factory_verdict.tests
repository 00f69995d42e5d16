test overall {
  []                                        => :exactly(:no_finding)
  [:at_least(:low), :exactly(:medium)]      => :exactly(:medium)
  [:at_least(:medium), :exactly(:medium)]   => :at_least(:medium)
  [:exactly(:medium), :at_least(:medium)]   => :at_least(:medium)
  [:at_least(:medium), :exactly(:high)]     => :exactly(:high)
  [:at_least(:low), :exactly(:follow_up)]   => :at_least(:low)
  [:at_least(:low), :at_least(:medium)]     => :at_least(:medium)
  [:at_least(:medium), :exactly(:critical)] => :exactly(:critical)
}
