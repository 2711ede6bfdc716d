{"contests":[{"title":"Sheriff","candidates":["Ann","Bo"],"seats":1,"precincts":[{"name":"North","figures":{"phoned":[310,250],"tally":[310,250],"ballots_cast":575,"batches":[]}},{"name":"South","figures":{"phoned":[300,250],"tally":[306,254],"ballots_cast":570,"batches":[]},"choice":"tally"}],"log":[{"stamp":{"at":"2027-03-01T09:00:00.000252Z","by":"","reason":""},"subject":"North","event":{"entered":[{"batches":[]},{"phoned":[310,250],"ballots_cast":570,"batches":[]}]}},{"stamp":{"at":"2027-03-01T09:00:00.000252Z","by":"JM","reason":"Poll book recounted"},"subject":"North","event":{"amended":[{"phoned":[310,250],"ballots_cast":570,"batches":[]},{"phoned":[310,250],"tally":[310,250],"ballots_cast":575,"batches":[]}]}},{"stamp":{"at":"2027-03-01T09:00:00.000252Z","by":"JM","reason":""},"subject":"South","event":{"entered":[{"batches":[]},{"phoned":[300,250],"ballots_cast":570,"batches":[]}]}},{"stamp":{"at":"2027-03-01T09:00:00.000252Z","by":"JM","reason":""},"subject":"South","event":{"entered":[{"phoned":[300,250],"ballots_cast":570,"batches":[]},{"phoned":[300,250],"tally":[306,254],"ballots_cast":570,"batches":[]}]}},{"stamp":{"at":"2027-03-01T09:00:00.000252Z","by":"JM","reason":"Ten provisional ballots were counted after the call"},"subject":"South","event":{"settled":[{"phoned":[300,250],"tally":[306,254],"ballots_cast":570,"batches":[]},"tally"]}}]}],"poll_book":{"North":575,"South":570}}
