# Grain for Every Village

A puzzle for the terminal. Clear every shortage on a road map where a village can only give grain by sending a sack to all its neighbors at once.
