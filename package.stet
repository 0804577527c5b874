stet 56 sha384:658c0ceddce032c2ec93ad0d6c2df790ca35b82e3f3ce2910de0543e517042ed50e513aa28f6096ac7d51be6bb79e9c1

// The sites that the page may load from or send to. It checks each address against this as it runs (stet doc NEEDS, Pages).
limits site
  may connect to self

  // The pins stay hidden. Only the session can deal a plate, and it hands the rest of the page a
  // Game. Only the saved game can make a move on that, so nothing can try a scratch or a wipe on a
  // copy. A function that's added to plates.stet or game.stet is closed too, unless it's listed.
  only site/src/rules/plates may use site/src/rules/proposal.stet
  only site/src/state/session may use site/src/rules/plates.stet except site/src/rules/plates.level_of, site/src/rules/plates.Level.numbers
  only site/src/rules/progress may use site/src/rules/game.stet except site/src/rules/game.Game.sights, site/src/rules/game.Game.film_length, site/src/rules/game.Game.pin_count, site/src/rules/game.Game.peepholes_left, site/src/rules/game.Game.marks_left, site/src/rules/game.Game.foresee, site/src/rules/game.Game.outcome
  only site/src/state/session may use site/src/rules/progress.Progress.play

ui site/
