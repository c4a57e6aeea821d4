stet 56 sha384:658c0ceddce032c2ec93ad0d6c2df790ca35b82e3f3ce2910de0543e517042ed50e513aa28f6096ac7d51be6bb79e9c1

// The sites that the page may load from or send to. It checks each address against this as it runs (stet doc NEEDS, Pages).
limits site
  may connect to self

  // A view that could make a round could read its meeting before the player has answered.
  only site/src/route, site/src/demo may use site/src/round.Round.from
  only site/src/trip may use site/src/route.deal
  only site/src/session may use site/src/trip.Trip.new
  only site/src/session may use site/src/trip.Trip.resumed
  only site/src/game may use site/src/session.Session.new

  // A view that could read a challenge could show a light's points or mark before the player's own.
  only site/src/link may use site/src/challenge.Challenge.read
  only site/src/title may use site/src/link.challenge, site/src/logbook/challenges.stet
  only site/src/game may use site/src/title.challenge_for
  only site/src/challenge may use site/src/seal.unseal

  // Every save is in logbook/, where a view can reach only the player's name and the sound switch.
  only site/src/logbook/ may use Storage, site/src/logbook/numbered.stet
  only site/src/game may use site/src/logbook/best_total.stet
  only site/src/game, site/src/title, site/src/logbook/ may use site/src/logbook/first_tries.stet

  // A view changes the address or the offer only by taking one of the game's steps.
  only site/src/game may use site/src/link.forget, site/src/title.refresh

ui site/
