stet 56 sha384:658c0ceddce032c2ec93ad0d6c2df790ca35b82e3f3ce2910de0543e517042ed50e513aa28f6096ac7d51be6bb79e9c1

// The sites that the page may load from or send to. It checks each address against this as it runs (stet doc NEEDS, Pages).
limits site
  may connect to self
  // Nothing else can make a fresh state, to put in place of the one that the rules have kept.
  only site/src/rules/flock may use site/src/rules/roost.Roost.new, site/src/rules/memory.Memories.new
  only site/src/life/barn may use site/src/rules/flock.Flock.new, site/src/rules/grain.Grain.new
  only site/src/page/world may use site/src/life/barn.Barn.new
  // Every contest goes through `hold`.
  only site/src/life/contests may use site/src/life/barn.Barn.challenge

ui site/
