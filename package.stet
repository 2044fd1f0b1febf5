stet 56 sha384:658c0ceddce032c2ec93ad0d6c2df790ca35b82e3f3ce2910de0543e517042ed50e513aa28f6096ac7d51be6bb79e9c1

// The sites that the page may load from or send to. It checks each address against this as it runs (stet doc NEEDS, Pages).
limits site
  may connect to self

  // A control has to ask through wishes.make, or the open logbook wouldn't refuse it.
  only site/src/wishes may use site/src/workshop.make, site/src/workshop.let_go, site/src/workshop.open
  only site/src/wishes may use site/src/workshop.start_over, site/src/workshop.put_back
  only site/src/wishes may use site/src/operator.give, site/src/operator.replace_exhibit
  only site/src/wishes may use site/src/operator.set_pace, site/src/operator.toggle_pause

ui site/
