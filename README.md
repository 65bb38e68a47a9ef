# Where This Footage Was Used

An HTTP video archive that traces finished programs back to the recordings they were cut from.
