// delivery.tests has what each outcome leads to, in whole runs.
test outcome_if_not_sent {
  :connect, 0, true        => :relay_failed
  :greeting, 421, true     => :turned_away
  :greeting, 554, true     => :relay_failed
  :hello, 421, true        => :relay_failed
  :sign_in, 535, true      => :relay_failed
  :reset, 0, true          => :broken_off
  :sender, 530, true       => :relay_failed
  :sender, 451, false      => :refused
  :sender, 421, false      => :refused_and_closed
  :recipients, 530, true   => :refused
  :data, 0, false          => :broken_off
  :end_of_data, 554, false => :refused
}
