{"title":"Council","candidates":["Bo","Ann","Cy"],"seats":1,"precincts":[{"name":"Mill","figures":{"phoned":[200,19,5],"tally":[200,19,5],"ballots_cast":570,"batches":[]}},{"name":"Dam","figures":{"tally":[20,19,5],"ballots_cast":45,"batches":[{"name":"Mail","votes":[3,4,2]}]},"choice":"tally"}],"log":[
{"stamp":{"at":"2027-03-01T09:00:00.000252Z","by":"","reason":""},"subject":"Mill","event":{"entered":[{"batches":[]},{"phoned":[310,250,3],"ballots_cast":570,"batches":[]}]}},
{"stamp":{"at":"2027-03-01T09:00:00.000252Z","by":"","reason":"Wrong precinct."},"subject":"Mill","event":{"amended":[{"phoned":[310,250,3],"ballots_cast":570,"batches":[]},{"ballots_cast":570,"batches":[]}]}},
{"stamp":{"at":"2027-03-01T09:00:00.000252Z","by":"","reason":""},"subject":"Mill","event":{"entered":[{"ballots_cast":570,"batches":[]},{"tally":[200,19,5],"ballots_cast":570,"batches":[]}]}},
{"stamp":{"at":"2027-03-01T09:00:00.000252Z","by":"","reason":""},"subject":"Mill","event":{"entered":[{"tally":[200,19,5],"ballots_cast":570,"batches":[]},{"phoned":[200,19,5],"tally":[200,19,5],"ballots_cast":570,"batches":[]}]}},
{"stamp":{"at":"2027-03-01T09:00:00.000252Z","by":"","reason":""},"subject":"Dam","event":{"entered":[{"batches":[]},{"phoned":[2,1,0],"ballots_cast":45,"batches":[]}]}},
{"stamp":{"at":"2027-03-01T09:00:00.000252Z","by":"","reason":"Wrong precinct."},"subject":"Dam","event":{"amended":[{"phoned":[2,1,0],"ballots_cast":45,"batches":[]},{"ballots_cast":45,"batches":[]}]}},
{"stamp":{"at":"2027-03-01T09:00:00.000252Z","by":"","reason":""},"subject":"Dam","event":{"entered":[{"ballots_cast":45,"batches":[]},{"tally":[20,19,5],"ballots_cast":45,"batches":[]}]}},
{"stamp":{"at":"2027-03-01T09:00:00.000252Z","by":"","reason":""},"subject":"Dam","event":{"entered":[{"tally":[20,19,5],"ballots_cast":45,"batches":[]},{"tally":[20,19,5],"ballots_cast":45,"batches":[{"name":"Mail","votes":[3,4,2]}]}]}},
{"stamp":{"at":"2027-03-01T09:00:00.000252Z","by":"","reason":"Checked with the judge."},"subject":"Dam","event":{"settled":[{"tally":[20,19,5],"ballots_cast":45,"batches":[{"name":"Mail","votes":[3,4,2]}]},"tally"]}},
{"stamp":{"at":"2027-03-01T09:00:00.000252Z","by":"","reason":""},"subject":"All precincts","event":{"renamed":["Ann","X"]}},
{"stamp":{"at":"2027-03-01T09:00:00.000252Z","by":"","reason":""},"subject":"All precincts","event":{"renamed":["Bo","Ann"]}},
{"stamp":{"at":"2027-03-01T09:00:00.000252Z","by":"","reason":""},"subject":"All precincts","event":{"renamed":["X","Bo"]}}]}
