// Shorthand for the lists that a design is made of. Their capacity is 0, which tells the library
// that they're the caller's own.
#ifndef LISTS_H
#define LISTS_H

#define COUNT(array) (sizeof(array) / sizeof(array)[0])
#define LIST(array) {(array), COUNT(array), 0}
#define CURVE(...) LIST(((flakes_Point[]){__VA_ARGS__}))
#define SIZES(...) LIST(((flakes_FlakeSize[]){__VA_ARGS__}))

#endif
