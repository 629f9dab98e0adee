# sightlines

Recovers 3D points from where they appear in several known camera views.
