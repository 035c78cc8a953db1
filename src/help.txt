
Pitches                                   Layouts
  a       add a pitch                       n    copy this layout
  e       edit its bookings and wear        [ ]  switch between layouts
  Tab     select the next pitch             r    rename this layout
  arrows  move it 1 m (or h j k l)          X    remove this layout
  Shift   and an arrow, 10 m (H J K L)
  t       turn it                         The club
  Enter   put it down                       d    draw fences, paths and damage
  x       remove it                         c    set the field, posts and rates
  s       suggest shifts that save turf     p    show costs and measurements
  f       fix it in place, or free it       o    show the seasons' outlook,
  b       give its bookings to pitches           where Enter makes the shifts
          of its name in other layouts      E    end the season

Other keys
  z  zoom     u  undo     q  quit

Pitches may overlap if they're never booked at the same time. Their wear adds
up, on top of last season's damage, and a square is replaced at 100% worn.
