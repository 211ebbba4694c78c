# traverse

Turns a deed's bearings and distances into parcel corners and area. SPEC.md describes it.
