stet 55 sha384:26ddffcae810c9e652173bd82c143449b901fbec22662ef3d37be99e9c436ea6b13803723d2f2c6d0cbd96cded67af8a

// All that this program may access. If its code needs more, stet check says what to add.
limits src/main.stet
  may run nothing

  // It edits only the save and a lock beside it, but a name beside $--save can't be listed.
  may edit anything
  only src/save may use files

  // Game keeps its field private. These lines stop the hints and the screen from finding it out
  // another way: by flying or watering a copy of the round, comparing that with a round of their own,
  // or dealing the field again from its number.
  only src/app, src/puzzle may use src/game.Game.fly
  only src/app may use src/puzzle.Puzzle.resume
  only src/controls may use src/app.App.fly, src/game.Game.water
  only src/puzzle may use src/game.Game.new, src/game.Game.resume, src/field.grow
  only src/main, src/controls may use src/puzzle.deal
  only src/autosave may use src/controls.press
  only src/view may use src/autosave.handle
