# odds
A Stet package that runs a randomized function down each branch of its dice rolls, to get the exact probability of every outcome.
