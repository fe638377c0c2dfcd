// The game's side of things: a terrain, three invented species and their herds.
#ifndef SAVANNA_H
#define SAVANNA_H

#include "waterhole.h"

#define MINUTE 60.0  // The library's times are in seconds.
#define CELL_SIZE 4.0

enum { COLUMNS = 150, ROWS = 100 };
enum { BANDBACK, DARTBUCK, TOWERNECK, SPECIES_COUNT };

typedef waterhole_Vec2F64 Point;

extern const char *const species_names[SPECIES_COUNT];
extern const waterhole_Temperament temperaments[SPECIES_COUNT];

waterhole_Cell savanna_cell(Point at);

void add_all_species(waterhole_Scene *scene);

// Gives each species the same patience.
void set_all_patience(waterhole_Scene *scene, double seconds);

// Makes the terrain and the species, with no animals. Free it with waterhole_drop_Scene.
waterhole_Scene empty_savanna(int64_t seed);

// The same, with a thirsty herd of each species. Each herd's id is that of its species.
waterhole_Scene savanna(int64_t seed);

// Returns whether an animal is staring, walking away or running.
bool is_alarmed(const waterhole_Pose *pose);

// Lets time pass, and gives up if that's refused.
void advance(waterhole_Scene *scene, double seconds, waterhole_VehicleOrNone vehicle);

// Prints why the library refused a call, and exits.
_Noreturn void give_up(waterhole_Problem problem);

#endif
