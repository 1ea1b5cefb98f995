Ann turns off all updates, and turns releases back on. Then events are added.
  releases on 2027-02-02? yes: accepted releases at 2027-02-01T00:00:00.000Z
  events on 2027-02-02? no: refused updates at 2027-01-10T00:00:00.000Z
She accepts partner offers, and confirms a day later.
  partners on 2027-03-01? no: accepted partners at 2027-03-01T00:00:00.000Z, but hasn't confirmed
  partners on 2027-03-02? yes: accepted partners at 2027-03-01T00:00:00.000Z, confirmed at 2027-03-02T00:00:00.000Z
  partners on 2027-06-01? no: confirmed partners at 2027-03-02T00:00:00.000Z, but that has expired
She pauses everything for July.
  releases on 2027-07-15? no: paused everything at 2027-07-01T00:00:00.000Z
  releases on 2027-08-01? yes: accepted releases at 2027-02-01T00:00:00.000Z
Releases are split in two, and one part is merged with tips.
  major on 2027-09-01? yes: accepted releases at 2027-02-01T00:00:00.000Z
  digest on 2027-09-01? no: refused updates at 2027-01-10T00:00:00.000Z
Her settings for email:
  all: mixed
    updates: mixed
      major: on
      digest: off
      events: off
    partners: off
