# Rollback Floor Tracker

Keeps each device's highest reported security version for each component, and flags any lower
report as a rollback, even when it meets the fleet baseline.
