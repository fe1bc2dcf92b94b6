Look at a clear sky, or a blank wall, and you may see it: a small gray shape that was not in the room a moment ago. Try to look straight at it, and it slides away. Go back to your book, and it follows politely, arriving a little late, and settling on the very word that you wanted next. It is not on the page at all.

It is inside you. The eye is filled with a clear jelly, which is mostly water, held together by the finest of fibers. As the years pass, some of them tangle and clump. You never see the clump itself, but only the shadow that it throws on the back of the eye, like a leaf on a pond that darkens the sand below.

The old doctors called them flying flies, and many a patient has tried to swat one. They cannot be caught, because they move when you do. The eye turns in a flash, and the jelly comes round after it, like tea in a cup that has been given a twist. When the eye stops, the tea goes on turning for a while.

People who read for a living learn a trick. When a speck lies down across the line, they flick their eyes to the edge of the page and back, as quickly as they can. The jelly swirls, the speck sails off, and for a few words the way is clear. Watch them in any library, and you might think that they had heard a noise.

Nobody is free of them for long. One becomes two, and two become a small, slow crowd: a thread, a comma, a ring of smoke. They have no interest in what you are reading. They would sit as happily on a love letter as on a gas bill, and they will wait all night, at the bottom of the eye, for you to wake.

In the end, most people stop seeing them. The specks have not gone anywhere, but the mind grows bored, and paints over them, as it does the tip of your nose. Then one bright morning you open a book at a clean white page, and there they all are again, like old friends, crowding round to see how the story ends.
