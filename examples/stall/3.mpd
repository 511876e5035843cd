<?xml version="1.0" encoding="UTF-8"?>
<MPD xmlns="urn:mpeg:dash:schema:mpd:2011" profiles="urn:mpeg:dash:profile:isoff-live:2011"
     type="dynamic" availabilityStartTime="2027-01-07T12:00:00Z" publishTime="2027-01-07T12:00:10Z"
     minimumUpdatePeriod="PT2S" timeShiftBufferDepth="PT6S" minBufferTime="PT4S">
  <BaseURL>https://cdn.example/live/</BaseURL>
  <Period id="main" start="PT0S">
    <AdaptationSet mimeType="video/mp4" segmentAlignment="true">
      <SegmentTemplate startNumber="3" media="$RepresentationID$/$Number%04d$.m4s"
                       initialization="$RepresentationID$/init.mp4"/>
      <Representation id="720p" bandwidth="3000000" codecs="avc1.64001f">
        <SegmentTemplate timescale="90000">
          <SegmentTimeline><S t="360000" d="180000" r="2"/></SegmentTimeline>
        </SegmentTemplate>
      </Representation>
      <Representation id="360p" bandwidth="800000" codecs="avc1.64001e">
        <SegmentTemplate timescale="30000">
          <SegmentTimeline><S t="120000" d="63000"/><S d="57000"/><S d="60000"/></SegmentTimeline>
        </SegmentTemplate>
      </Representation>
    </AdaptationSet>
    <AdaptationSet mimeType="audio/mp4" lang="en">
      <SegmentTemplate timescale="48000" media="en/$Time$.m4s" initialization="en/init.mp4">
        <SegmentTimeline><S t="192000" d="96000"/><S t="289024" d="94976"/><S d="96000"/></SegmentTimeline>
      </SegmentTemplate>
      <Representation id="en" bandwidth="128000" codecs="mp4a.40.2"/>
    </AdaptationSet>
  </Period>
</MPD>
