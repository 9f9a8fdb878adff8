# Notes

## Open questions about the spec
- **What is "one entry"?** Here it's one place in the hierarchy. Ten listed streets in one
  neighborhood still mean one district, so that is filled in. Two neighborhoods that share a name
  are two places, so neither is.
- **Where does a message end?** The spec doesn't say. Here a blank line ends it, since chat messages
  often take several lines.
- **Which language?** The screen and the questions are in English, like the spec. Addresses keep
  their Indonesian labels.

## Rules that must always hold
1. Every word that the customer wrote ends up in an address part or the directions.
2. A place is filled in for me only when exactly one entry fits the rest of the address.
3. A district and a postal code that conflict are always shown, and neither is corrected for me.
4. An address is either ready, or has a specific question that I can ask.
5. My batch changes only when I change it, and what I typed isn't lost.
