stet 55 sha384:26ddffcae810c9e652173bd82c143449b901fbec22662ef3d37be99e9c436ea6b13803723d2f2c6d0cbd96cded67af8a

// All that this program may access. If its code needs more, stet check says what to add.
limits src/main.stet
  may read $--results
  may edit $--out
  // A number has to stand for the same page later, and only these give the same results in every
  // release.
  nobody may use random except random.new, random.stream, random.Rng.below, random.Rng.float, random.Rng.sample, random.Rng.shuffle
