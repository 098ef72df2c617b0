# Notes

## Open questions about the spec
- **A floor that's too high can't be corrected.** The spec says that a floor never decreases, so
  there's no reset. If a device reports 999 by mistake, or its key is stolen, each honest report of
  that component is flagged from then on. The only way out is to enroll the device under a new id.
  Should an admin be able to retire a floor?
- **A report that arrives late looks like a rollback.** Reports are judged in the order that they
  arrive, since a device's own clock can't be trusted. A device has to give up on one boot's report
  before it sends the next boot's.
- **Are the boot loader, the radio and the main image the only components?** They're taken as
  examples, so a component exists once a device reports it or staff give it a baseline.

## Rules that must always hold
1. A device's floor for a component never goes down, and is never forgotten.
2. A report is flagged as a rollback exactly when its version is below the device's own floor. Any
   other report sets the floor to its version.
3. Versions compare part by part as whole numbers, and a missing part counts as zero.
4. The baseline has no say in what's a rollback, and the floor has none in what meets the baseline.
5. A report that was acknowledged is never lost or changed, and if it was flagged, it reaches the
   dashboard and the incident desk's file.
6. Only a device's own key can report for it, and only staff can see the fleet or set a baseline.
