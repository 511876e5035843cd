// Stalls and outages both go by video and audio, and not by thumbnails or subtitles.
import ./manifest { Level }

// The kinds of level that a player can't do without, in the order that they're reported.
pub type Track = video | audio

pub spec fn Track.is_named_in(self, subject: Str) -> Bool { subject.ends_with(@name) }

pub fn Track.of(level: Level) -> Track? { Track.from_name(level.kind) }
