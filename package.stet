stet 56 sha384:658c0ceddce032c2ec93ad0d6c2df790ca35b82e3f3ce2910de0543e517042ed50e513aa28f6096ac7d51be6bb79e9c1

// The sites that the page may load from or send to. It checks each address against this as it runs (stet doc NEEDS, Pages).
limits site
  may connect to self

  // The adviser goes only by what the student has sorted. So no view can get at the study, whether
  // from the save or by dealing it again. Page's claim keeps them from those who are still in line.
  only site/src/game may use site/src/rules/study.stet, Storage
  only site/src/rules/study may use site/src/rules/species.random_species

  // Once an answer is in, the truth is for the results and the paddock, and not for the readings.
  only site/src/app, site/src/views/paddock may use site/src/game.outcome

ui site/
