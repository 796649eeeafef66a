# districts

Simulates drainage districts that recover from crashes by replaying their neighbors' flows.
