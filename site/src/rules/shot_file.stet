// What a saved file holds: the shot's own fields, and then the bytes of its recording's file. One
// that has no sound is just as files were before there were recordings.
import format
import json { Json }
import ./shot { Shot }

pub data ShotFile { shot: format.Flat<Shot>, sound: List<u8>? = none }

pub ShotFile is Json { is_saved = true }
